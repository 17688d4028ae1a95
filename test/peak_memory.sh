#!/bin/sh
# Carries and unpacks empty lists with a fresh list of 4,000 bytes, in a built program, and checks
# its peak memory. The second box has enough cells for the calls to use all cores.
set -eu
. support/new_caller.sh

new_caller <<'END'
import local/maskgrid { Cell, Layout, Shape, sides_2d }

fn main() {
  [call, written] = Env.args() else panic("give a call and a side")
  side = written.to_int() else panic("a side is a number")
  sea = Layout.from_test(Shape(side, side), cell => cell != Cell { x: 0, y: 0 })
  (values, fresh) = (sea.filled(List<u8>()), List.filled(4000, u8(1)))
  made = if call == "carry" {
    sea.grow(sides_2d).plan.carry(values, fresh)
  } else {
    sea.unpack(values, fresh)
  }

  if made.size != side * side or made[0] != fresh or made[1..] != values {
    panic("only the first cell should have the fresh list")
  }
}
END
stet build -o program

# Takes a call, a side and a limit in MB.
check_peak() {
  python3 - "$@" <<'END'
import resource, subprocess, sys

subprocess.run(["./program", *sys.argv[1:3]], check=True)
unit = 1 if sys.platform == "darwin" else 1024
peak = resource.getrusage(resource.RUSAGE_CHILDREN).ru_maxrss * unit // 1_000_000
print(*sys.argv[1:3], "peaked at", peak, "MB")
sys.exit(peak >= int(sys.argv[3]))
END
}

check_peak carry 1000 150
check_peak unpack 1000 150
check_peak carry 2100 300
check_peak unpack 2100 300
