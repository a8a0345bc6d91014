// These tests run the real main on a fake terminal. Time is simulated, so waiting takes no time.
import random
import sockets { FakeSignals }
import system { FakeDisk, FakeEnv, FakeLog, FakeStdin, FakeStdout }
import unix { FakeTerminal }
import ./keys { ctrl_c, down, enter, escape, right, up }
import ./samples { downhill_file, front_rotor, rear_rotor, stock_file, trail_file }

fn sample_disk() -> FakeDisk {
  var disk = FakeDisk.new()
  disk.files["stock.json"] = copy stock_file
  disk.files["trail.json"] = copy trail_file
  disk.files["downhill.json"] = copy downhill_file
  disk
}

with Env = FakeEnv { vars: Map(), arguments: ["stock.json", "trail.json", "downhill.json"] },
  Fs, Disk = sample_disk(),
  Log = FakeLog.new(),
  Signals = FakeSignals.new(),
  Stdin = FakeStdin { input: [], stays_open: true },
  Stdout, Console = FakeStdout.new(),
  Terminal = FakeTerminal.new()

// Returns what was written after the screen had closed.
fn printed() -> List<u8> {
  (_, after_screen) = Stdout.out.cut_bytes("\x1b[?1049l")
  copy after_screen else panic("the screen wasn't closed")
}

test "q quits, and the terminal is put back" {
  // If the q were lost, the program would rightly keep running.
  run_as_written()
  Stdin.after(1s, enter)
  Stdin.after(2s, "q")
  expect main() == 0 and Terminal.mode is :normal
  expect Stdout.out.contains("front rotor")
}

test "p prints the bins of the open spare, once the screen has closed" {
  run_as_written()
  Stdin.after(1s, "p{enter}{down.repeat(front_rotor)}{enter}p{down}{enter}")
  Stdin.after(2s, "p")
  expect main() == 0 and Terminal.mode is :normal
  slip = """
    Ana's trail bike: front rotor

    Bin  Qty  Item                  Price
    A2     1  +23 mm brake adapter  14.00
    B2     1  203 mm 6-bolt rotor   34.00
              Total                 48.00

    """
  expect Stdout.out.ends_with(slip)
}

test "after Right, p prints the way that's on the screen" {
  run_as_written()
  Stdin.after(1s, "{enter}{down.repeat(front_rotor)}{enter}{down.repeat(2)}{enter}{right}")
  Stdin.after(2s, "p")
  slip = """
    Ana's trail bike: front rotor

    Bin  Qty  Item                               Price
    B3     1  180 mm Center Lock rotor           31.50
    W1     1  Front wheel, 15x110, Center Lock  159.00
              Total                             190.50

    """
  expect main() == 0 and Stdout.out.ends_with(slip)
}

test "p prints a slip for each bike, and then one for them all" {
  run_as_written()
  Stdin.after(1s, "{enter}{down.repeat(rear_rotor)}{enter}{down}{enter}k")
  Stdin.after(2s, "{down}{enter}{down.repeat(front_rotor)}{enter}{enter}p")
  slips = """
    Ana's trail bike: rear rotor

    Bin  Qty  Item                  Price
    A1     1  +20 mm brake adapter  12.00
    B1     1  180 mm 6-bolt rotor   28.00
              Total                 40.00

    Hire bike 7, downhill: front rotor

    Bin  Qty  Item                 Price
    B2     1  203 mm 6-bolt rotor  34.00
              Total                34.00

    All bikes

    Bin  Qty  Item                  Price
    A1     1  +20 mm brake adapter  12.00
    B1     1  180 mm 6-bolt rotor   28.00
    B2     1  203 mm 6-bolt rotor   34.00
              Total                 74.00

    """
  expect main() == 0 and Stdout.out.ends_with(slips)
}

test "q and Ctrl-C print nothing that's kept" {
  run_as_written()
  (key, code) = each(("q", 0), (ctrl_c, 130))
  Stdin.after(1s, "{enter}{down.repeat(rear_rotor)}{enter}{enter}k")
  Stdin.after(2s, key)
  expect main() == code
  expect Stdout.out.contains("kept 24.00") and not Stdout.out.contains("Qty")
}

test "a bike with no components can be left, and q then prints nothing" {
  run_as_written()
  Fs.files["bare.json"] = copy `{"name": "Bare", "components": {}, "connections": []}`.bytes
  Env.arguments = ["stock.json", "bare.json"]
  for at, key in [" ", enter, down, escape, "q"] { Stdin.after(1s + 1s * at, key) }
  expect main() == 0 and Stdout.out.contains("Bare: what's broken?") and printed().is_empty()
}

test "Esc and an arrow that are typed ahead of a search each take effect" {
  run_as_written()
  Stdin.after(1s, "{enter}{down.repeat(front_rotor)}")
  Stdin.after(2s, "{enter}{escape}{up}{enter}")
  Stdin.after(3s, "{enter}pq")
  expect main() == 0 and Stdout.out.contains("Ana's trail bike: front wheel\n\nBin")
}

test "so do Esc and q" {
  run_as_written()
  Stdin.after(1s, "{enter}{down.repeat(front_rotor)}")
  Stdin.after(2s, "{enter}{escape}q")
  Stdin.after(3s, ctrl_c)  // This would end it with 130.
  expect main() == 0 and not Stdout.out.contains("Qty")
}

// None of these quits. One is Down as some terminals send it, and the last does nothing.
const staying_keys: List<Text> = [enter, escape, up, down, right, "{escape}OB", " ", "k", "d", "x"]

// Opens the trail bike's front rotor and types each group of keys, a second apart. Then keeps
// the first repair from wherever that leads, and returns what's printed.
fn printed_after(typed: [Text]) -> List<u8> {
  Stdout.out = []
  all_keys = ["{enter}{down.repeat(front_rotor)}{enter}"] + typed
  for at, key in all_keys { Stdin.after(1s + 1s * at, key) }
  Stdin.after(1m, "{enter.repeat(7)}pq")
  expect main() == 0
  printed()
}

test "any keys do the same typed ahead as one at a time" (seed: u64) {
  run_as_written()
  var rng = random.new(seed)
  typed: List<Text> = List.filled_by(8, _ => if rng.chance(0.25) {
    escape
  } else {
    staying_keys[rng.below(staying_keys.size)]
  })

  expect printed_after([typed.join("")]) == printed_after(typed)
}

test "a slip that can't be printed isn't a success" {
  run_as_written()
  Stdin.after(1s, "{enter}{down.repeat(front_rotor)}{enter}{enter}")
  Stdin.after(2s, "p")
  Stdout.lost = true
  expect main() == 1 and Log.lines.any(line => line.contains("can't print the bins"))
}

test "Ctrl-C isn't a success" {
  run_as_written()
  Stdin.after(1s, ctrl_c)
  expect main() == 130
}

test "the terminal is put back after SIGTERM" {
  run_as_written()  // If the signal were lost, the program would rightly keep running.
  Signals.after(1s, :term)
  _ = main()
  expect Terminal.mode is :normal and Signals.exit_signal == :term
}

test "it says so if there's no terminal" {
  Terminal.attached = false
  expect main() == 1 and Log.lines.any(line => line.contains("can't use the terminal"))
}

test "a file that's missing is named" {
  _ = Fs.files.swap_remove("trail.json")
  expect main() == 1 and Log.lines == [`willitfit: "trail.json": no such file or folder`]
}

test "a file with a mistake is named, with the place" {
  name = each("stock.json", "downhill.json")
  Fs.files[name] = Fs.files[name].replace(`"measures"`, `"mesures"`)
  expect main() == 1 and Log.lines[0].contains(name) and Log.lines[0].contains("mesures")
}

test "a connection that's listed twice is refused, and named with its file" {
  brake = `{"point": "brake mount", "host": "frame", "guest": "rear rotor"},`
  Fs.files["trail.json"] = trail_file.replace(brake, brake + brake)
  Stdin.after(1s, "q")
  named = each("trail.json", "brake mount", "frame", "rear rotor", "listed twice")
  expect main() == 1 and Log.lines[0].contains(named)
}

test "it needs a stock and a bike" {
  Env.arguments = ["stock.json"]
  expect main() == 2
}
