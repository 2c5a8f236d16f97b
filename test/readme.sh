#!/bin/sh
# Checks that each program in README.md prints the text that follows it there. Each is run by a test,
# whose clock is simulated, so that a busy machine can't change what the controller does.
package=$PWD
work=$(mktemp -d) || exit 1
trap 'rm -rf "$work"' EXIT
cd "$work" || exit 1

awk '
  /^```stet$/ { file = ++count ".stet"; next }
  /^```text$/ { file = count ".txt"; next }
  /^```$/ { file = "" }
  file { print > file }
' "$package/README.md"

set -e
stet new example tool empty
cd example
stet add "$package" charger/idle
cat > src/main.tests <<'END'
import system { FakeLog, FakeStdout }

const shown: [u8] = embed "shown.txt"

test "the example prints what README.md shows" {
  var stdout = FakeStdout.new()
  code = with Console = edit stdout, Log = FakeLog.new() { main() }
  expect code == 0
  expect stdout.out.utf8_lossy().trim_end() == shown.utf8_lossy().trim_end()
}
END

for program in ../*.stet; do
  cp "$program" src/main.stet
  cp "${program%.stet}.txt" src/shown.txt
  stet test
done
