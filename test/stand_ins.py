#!/usr/bin/env python3
"""Checks the built program, $PROGRAM, against Python itself, where something replaces an imported module.

app.py imports `db` and uses it, and main.py puts something else there. Whatever is called has to stay.
"""
import sys

sys.dont_write_bytecode = True
from harness import check_all

STAND_INS = ["Fake()", "fake"]

REPLACEMENTS = [
    "app.db = NEW",
    "setattr(app, 'd' + str('b'), NEW)",
    "vars(app).update(db=NEW)",
    "(lambda module: setattr(module, 'db', NEW))(app)",
    "sys.modules['app'].db = NEW",
    "app.go.__globals__['db'] = NEW",
    "app.use(NEW)",
]

# Each is an app.py.
USERS = [
    "import db\ndef go(): db.work()",
    "import db\ndef go(): getattr(db, 'wo' + str('rk'))()",
    "from relay import *\ndef go(): db.work()",
]

MAIN = """
import app, fake, sys
class Fake:
    def work(self): print("an instance")
REPLACEMENT
app.go()
"""

check_all({
    f"{replacement} with {new}, in {user!r}": {
        "main.py": MAIN.replace("REPLACEMENT", replacement.replace("NEW", new)),
        "app.py": f"{user}\ndef use(new): globals()['db'] = new\n",
        "relay.py": "import db\n",
        "db.py": "def work(): print('the real one')\n",
        "fake.py": "def work(): print('a module')\n",
        "old.py": "def spare(): pass\n",
    }
    for new in STAND_INS
    for replacement in REPLACEMENTS
    for user in USERS
})
