// These tests run the real main on a simulated machine.
import server/scenarios { CommandResult, run_command, write_file }

const app = """
  import util

  def forgotten():
      return util.pad(WIDTH)

  WIDTH = 8
  util.greet()
  """

const util = """
  def greet(): pass
  def pad(width): pass
  class Old:
      def run(self): pass
  """

fn with_shop(scene: fn()) {
  scenarios.run(
    main,
    autostart: false,
    files: [("shop/app.py", app), ("shop/util.py", util)],
    scene,
  )
}

fn refusal(message: Str) -> CommandResult {
  CommandResult { exit_code: 2, stderr: "sweep: {message}\n" }
}

const shop_report = """
  Batch 1: 4 lines
    app.py:3-4  function forgotten
    app.py:6    constant WIDTH
    util.py:2   function pad

  Batch 2: 2 lines
    util.py:3-4  class Old
    util.py:4    method Old.run

  5 dead in 2 batches, 6 lines to remove.

  """

test "prints the batches, largest first" with scenarios {
  with_shop(() => {
    for arguments in ["shop app.py", "shop app", "shop/ shop/app.py", "./shop shop/app.py"] {
      expect run_command(arguments) == CommandResult { stdout: shop_report }
    }

    expect run_command("shop app:forgotten util:Old")
      == CommandResult { stdout: "Nothing is known to be dead.\n" }
  })
}

test "hidden folders, virtual environments and excluded paths are left out" with scenarios {
  with_shop(() => {
    write_file("shop/.tox/a.py", "A = 1")
    write_file("shop/env/pyvenv.cfg", "")
    write_file("shop/env/lib/a.py", "A = 1")
    write_file("shop/build/a.py", "A = 1")
    write_file("shop/lib/a_pb2.py", "A = 1")
    write_file("shop/LICENSE", "Use python as you like.")
    expect run_command("shop app.py --exclude build/ --exclude *_pb2.py")
      == CommandResult { stdout: shop_report }
  })
}

test "a script needs no extension" with scenarios {
  with_shop(() => {
    write_file("shop/bin/run", "#!/usr/bin/env python3\nfrom app import forgotten\n")
    expect run_command("shop app.py").stdout.contains("bin/run     whole file")
    expect run_command("shop bin/run util:Old").stdout == "Nothing is known to be dead.\n"
  })
}

test "a wrong folder or entry point is refused" with scenarios {
  with_shop(() => {
    expect run_command("shed app.py") == refusal("shed: no such file or folder")
    expect run_command("shop app.py ap.py")
      == refusal("the entry point ap.py matches no Python file or module in the folder")
    expect run_command("shop app:main") == refusal("the entry point app:main matches no definition")
    expect run_command("shop").exit_code == 2
  })
}

test "a file that can't be parsed stops the sweep only if it may run" with scenarios {
  with_shop(() => {
    write_file("shop/ancient.py", "x = = 1")
    expect run_command("shop app:forgotten util:Old").stdout == """
      Uncertain, and so in no batch:
        ancient.py  whole file  not reached, but can't be read: line 1: invalid syntax

      Nothing is known to be dead. 1 uncertain.

      """

    write_file("shop/app.py", "{app}\nimport ancient")
    expect run_command("shop app.py") == refusal(
      "ancient.py may run, but can't be read: line 1: invalid syntax. Mend it, or --exclude it"
    )
    expect run_command("shop app.py --exclude ancient.py") == CommandResult { stdout: shop_report }
  })
}

test "what's uncertain is listed with its reason, and isn't counted" with scenarios {
  with_shop(() => {
    write_file("shop/app.py", "import util\nutil.greet()\ngetattr(util, 'p' + input())")
    expect run_command("shop app.py").stdout == """
      Batch 1: 2 lines
        util.py:3-4  class Old
        util.py:4    method Old.run

      Uncertain, and so in no batch:
        util.py:2  function pad  computed lookup at app.py:3

      2 dead in 1 batch, 2 lines to remove. 1 uncertain.

      """
  })
}
