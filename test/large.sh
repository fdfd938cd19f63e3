#!/bin/sh
# Pipes large streams through the demo.
set -e

demo=tmp/large-demo
stet build demo/main.stet -o "$demo"

# A million lines come out alike, wherever the pipe cuts them.
line=$(printf '\033[1;38;5;196merror\033[m: see \033]8;;https://example.com\007the guide\033]8;;\007')
expected=$(printf '\033[1;91merror\033[0m: see the guide (https://example.com)')
actual=$(yes "$line" | head -n 1000000 | "$demo" --colors ansi16 --standalone | cksum)
test "$actual" = "$(yes "$expected" | head -n 1000000 | cksum)"

# A picture of 50 MB is one code, which is passed on whole or dropped whole.
picture() {
  printf 'a\033Pq'
  head -c 50000000 /dev/zero | tr '\0' '~'
  printf '\033\\b'
}

test "$(picture | "$demo" | cksum)" = "$(picture | cksum)"
test "$(picture | "$demo" --colors plain)" = ab

# The most that repeats can draw is 100 MB for these 175 KB.
actual=$({ printf '😀'; yes "$(printf '\033[1000b')" | head -n 25000 | tr -d '\n'; } \
  | "$demo" --colors plain | cksum)
test "$actual" = "$(yes '😀' | head -n 25000001 | tr -d '\n' | cksum)"

# A link that's never closed has its long address written once, and not a million times.
address=$(head -c 4000 /dev/zero | tr '\0' x)
actual=$({ printf '\033]8;;%s\007' "$address"; yes a | head -n 1000000; } | "$demo" | cksum)
test "$actual" = "$({ echo "a ($address)"; yes a | head -n 999999; } | cksum)"

# With emphasis kept, each of a million lines of a diff gets the same marks.
line=$(printf '\033[48;2;0;40;0ma\033[48;2;0;96;0mb\033[48;2;0;40;0mc\033[m')
expected=$(printf '\033[7ma\033[4;27mb\033[24;7mc\033[0m')
actual=$(yes "$line" | head -n 1000000 | "$demo" --colors no-color --emphasis --standalone | cksum)
test "$actual" = "$(yes "$expected" | head -n 1000000 | cksum)"
test "$(echo "$line" | "$demo" --colors no-color --emphasis --gap 64)" \
  = "$(printf 'a\033[7mb\033[0mc')"

# A line of 200,000 backgrounds, which are all different, keeps its text.
gradient() {
  awk 'BEGIN {
    for (i = 0; i < 200000; i++) printf "\033[48;2;%d;%d;%dmx", i % 256, i / 256 % 256, i / 65536
  }'
}

test "$(gradient | "$demo" --colors ansi256 --emphasis | tr -cd x | wc -c)" -eq 200000

# A million lines each get their tab marked, and lose a rectangle's code that the terminal lacks.
line=$(printf '\033[1;1;5;5;9$ra\033[41m\t\033[m')
expected=$(printf 'a\033[41m\t\033[0m')
actual=$(yes "$line" | head -n 1000000 | "$demo" --colors ansi16 --standalone | cksum)
test "$actual" = "$(yes "$expected" | head -n 1000000 | cksum)"

# A rectangle's code of 20 MB is passed on or dropped by its last parameter.
rectangle() {
  printf '\033[1;1;5;5;'
  yes 1 | head -n 10000000 | tr '\n' ';'
  printf '9$r'
}

test "$(rectangle | "$demo" --colors ansi256 | cksum)" = "$(rectangle | cksum)"
test -z "$(rectangle | "$demo" --colors ansi16)"
