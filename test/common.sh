# What the scripts in this folder share. It has no #! line, so `stet test` doesn't run it by itself.
#
# The scripts run side by side, so each builds all that it needs in a folder of its own, $work.
set -e

work=dist/test/$(basename "$0" .sh)
rm -rf "$work"
mkdir -p "$work"

# These report a leak, such as one after a cost function has thrown.
sanitizers='-fsanitize=address,undefined -fno-sanitize-recover=all'

# readme_block LANGUAGE N prints README.md's Nth block of code in that language.
readme_block() {
  awk -v fence='```'"$1" -v n="$2" '/^```/ { inside = $0 == fence && ++seen == n; next } inside' README.md
}

# readme_commands N prints README.md's Nth block of commands, changed to keep their files in $work.
readme_commands() {
  readme_block sh "$1" | sed -E "s| ([a-z]+\.cpp) | dist/\1 |; s|dist/|$work/|g"
}

# compile NAME [FLAG...] builds hosts/cpp/NAME.cpp as $work/NAME.
compile() {
  name=$1
  shift
  c++ -std=c++17 -O2 -Wall -Wextra -Werror "$@" -I"$work/c" "hosts/cpp/$name.cpp" \
    "$work/c/cuts_rt.o" "$work/c/libcuts.a" -pthread -o "$work/$name"
}

# Every script tests the library as README.md builds it. A release proves and tests whatever has
# changed, so the scripts take turns, and only the first has that work to do.
flock dist/test/release.lock sh -ec "$(readme_commands 1)"
