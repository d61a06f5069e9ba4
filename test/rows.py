"""Loads rows behind the server's back, since this many requests would take minutes.

Each function but `load` returns SQL to pass to it."""
from service import at, run_sql

CLEAR = "truncate site, volunteer cascade; delete from account where id > 1"

FOREIGN_KEYS = {
    "signup": {"shift_id": "shift on delete cascade", "volunteer_id": "volunteer"},
    "travel_time": {"from_site_id": "site", "to_site_id": "site"},
}


def load(*statements, analyze=(), check_rules=False):
    """Runs these in one transaction, and analyzes these tables. The database's rules are off
    meanwhile, unless `check_rules` is set. The server's next ids then follow those that were added."""
    unchecked = ["travel_time"] if check_rules else ["travel_time", "shift", "signup"]
    run_sql(";".join([
        *(f"alter table {table} disable trigger user" for table in unchecked),
        *statements,
        *(f"alter table {table} enable trigger user" for table in unchecked),
        *(f"""select setval('{table}_id_seq', max(id)) from {table}
              having max(id) >= (select last_value from {table}_id_seq)"""
          for table in ("account", "shift", "site")),
        *(f"analyze {table}" for table in analyze),
    ]))


def in_bulk(table, statement):
    """Adds the table's foreign keys again afterward, which is far quicker than checking each row."""
    keys = FOREIGN_KEYS[table]
    drops = ", ".join(f"drop constraint {table}_{column}_fkey" for column in keys)
    adds = ", ".join(f"add foreign key ({column}) references {to}" for column, to in keys.items())
    return f"alter table {table} {drops}; {statement}; alter table {table} {adds}"


def hour(hours):
    """Returns the time that `at` does."""
    return f"timestamptz '{at(hours)}'"


def names(count):
    """Returns an array of this many skills or clearances, each with as long a name as it may have."""
    return f"array(select rpad(n::text, 64, 'x') from generate_series(1, {count}) n)"


def sites(count):
    """Adds the sites from 1 to `count`."""
    return f"insert into site (id, name) select n, 'Site ' || n from generate_series(1, {count}) n"


def every_trip():
    """Records a time of 0 for each pair of sites."""
    return in_bulk("travel_time", """
        insert into travel_time (from_site_id, to_site_id, minutes)
          select a.id, b.id, 0 from site a, site b where a.id <> b.id""")


def volunteers(first_id, last_id, cap):
    ids = f"generate_series({first_id}, {last_id}) id"
    return f"""
        insert into account (id, name, role) select id, 'Someone', 'volunteer' from {ids};
        insert into volunteer (id, weekly_cap_hours) select id, {cap} from {ids}"""


def skills(query):
    return f"insert into skill (volunteer_id, name) {query}"


def clearances(query):
    return f"insert into clearance (volunteer_id, name, expires_at) {query}"


def qualify_everyone(array):
    """Gives each volunteer a skill and a lasting clearance for each of these names."""
    each = f"from volunteer, unnest({array}) name"
    return skills(f"select id, name {each}") + ";" + clearances(f"select id, name, '2300-01-01' {each}")


def shifts(title, starts, ends, *, for_each="(select) once", id="nextval('shift_id_seq')", site=1,
           capacity=1, skills="'{}'", clearances="'{}'"):
    """Adds a shift for each row of `for_each`. All but the title are SQL, and may use its columns."""
    return f"""
        insert into shift
            (id, title, site_id, starts_at, ends_at, capacity, required_skills, required_clearances)
          select {id}, '{title}', {site}, {starts}, {ends}, {capacity}, {skills}::text[],
            {clearances}::text[]
          from {for_each}"""


def signups(query):
    return f"insert into signup (shift_id, volunteer_id) {query}"


def waiting(query):
    """People join in the order of the query's rows."""
    return f"insert into waitlist_entry (shift_id, volunteer_id) {query}"
