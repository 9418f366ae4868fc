#!/bin/sh
# Tests the output and exit codes of the built program, $PROGRAM. It runs in an empty folder.
set -eu

# Runs a command, saves what it prints in the files out and err, and checks its exit code.
expect_exit() {
  expected_code=$1
  shift
  code=0
  "$@" > out 2> err || code=$?
  if [ "$code" != "$expected_code" ]; then
    echo "$*: expected exit code $expected_code, but got $code: $(cat err)"
    exit 1
  fi
}

expect_text() {
  grep -qF -- "$2" "$1" || { echo "expected '$2' in $1, but got: $(cat "$1")"; exit 1; }
}

mkdir shop
cat > shop/app.py <<'END'
from shop import util
open("was_run", "w")
util.used()
END
printf 'def used(): pass\ndef unused(): pass\n' > shop/util.py

# The folder's own name counts in imports, even when it's given as a dot.
(cd shop && "$PROGRAM" . app.py) > out
cat > expected <<'END'
Batch 1: 1 line
  util.py:2  function unused

1 dead in 1 batch, 1 line to remove.
END
diff expected out
test ! -e shop/was_run

# No code is run, wherever it stands, and the folder is left as it was. The sandbox would hide a
# write, so this code would end the parser's process instead.
mkdir trap
stop='__import__("os")._exit(9)'
cat > trap/app.py <<END
import helper
A: '$stop' = $stop
@$stop
def f(a=$stop): pass
class B($stop): __all__ = $stop
__all__ = $stop
END
for module in helper ast symtable sitecustomize; do echo "$stop" > "trap/$module.py"; done
cp -R trap trap_before
(cd trap && "$PROGRAM" . app.py) > out
expect_text out '3 dead in 3 batches'
diff -r trap_before trap

# A report that's cut short mustn't look complete.
if [ -w /dev/full ]; then
  expect_exit 3 sh -c '"$PROGRAM" trap app.py > /dev/full'
  expect_text err 'the output is incomplete'
fi

# Code that's reached through a link mustn't be called dead under its real name.
mkdir -p linked/real outside
echo 'def used(): pass' > linked/real/util.py
ln -s real linked/alias
ln -s real/util.py linked/util.py
ln -s ../outside linked/far
ln -s nowhere linked/dangling
for module in alias.util util far.util; do
  echo "import $module" > linked/app.py
  expect_exit 2 "$PROGRAM" linked app.py
  expect_text err "may run, but can't be read"
done
echo > linked/app.py
expect_exit 0 "$PROGRAM" linked app.py

# If the folder is given by a link, imports may use the link's name.
mv shop shop-1.2
ln -s shop-1.2 shop
"$PROGRAM" shop app.py > out
diff expected out

expect_exit 2 "$PROGRAM" missing app.py
expect_text err 'no such file or folder'

expect_exit 0 "$PROGRAM" --help
expect_text out usage
