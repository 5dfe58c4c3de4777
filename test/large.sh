#!/bin/sh
# Runs the built program, $PROGRAM, on floors far larger than a cramped location.
set -eu

# A stage of 100 by 100 squares, with a row of stands and 40 shots.
awk 'BEGIN {
  for (row = 1; row <= 100; row++) {
    for (column = 1; column <= 100; column++) {
      square = "."
      if (row == 80 && column % 5 == 0) square = "*"
      if (row == 30 && column == 45) square = "A"
      if (row == 32 && column == 52) square = "B"
      if (row == 1 || row == 100 || column == 1 || column == 100) square = "#"
      printf "%s", square
    }
    print ""
  }
  print "conversation talk A B"
  for (shot = 1; shot <= 40; shot++) print "shot s" shot, "36:" 14 + 3 * shot, (shot % 2 ? "A" : "A B")
}' > stage

# Plans a stage, and prints the milliseconds of processor time that it took.
time_stage() {
  ("$PROGRAM" "$1" > out && times > spent) || return 1
  test "$(grep -c ' aim ' out)" = 40 || return 1
  awk -F '[ms]' 'NR == 2 { print int(60000 * $1 + 1000 * $2) }' spent
}

# The same shots shouldn't take much longer if each is a conversation of its own.
awk '/^conversation/ { next } /^shot/ { print "conversation", $2, "A B" } { print }' stage > divided
together=$(time_stage stage)
apart=$(time_stage divided)
if ! [ "$apart" -le $((4 * together)) ]; then
  echo "40 conversations took $apart ms, and one with the same shots took $together ms"
  exit 1
fi

# The longest sight lines and the most extreme lenses make the largest numbers.
awk 'BEGIN {
  printf "A"
  for (column = 2; column <= 100000; column++) printf "."
  print "\nshot narrow 0.01:1000 A\nshot normal 1000:999.99 A\nshot wide 1000:0.01 A"
}' > corridor
code=0
"$PROGRAM" corridor --at 100000,1 > out || code=$?
test "$code" = 1
diff - out <<'END'
From 100000,1
  narrow  -  no: the lens is too narrow
  normal  -  aim 1 west (pan 243.5° to 296.5°)
  wide    -  aim 1 west (pan 180.1° to 359.9°)
END

code=0
"$PROGRAM" corridor --at 100000,1 --degrees > out || code=$?
test "$code" = 1
diff - out <<'END'
From 100000,1
  narrow  -  no: the lens is too narrow
  normal  -  aim 270° (pan 243.5° to 296.5°)
  wide    -  aim 270° (pan 180.1° to 359.9°)
END

# So do the furthest target and the widest size.
{
  head -n 1 corridor
  echo 'face A 100000,1'
  echo 'shot exact 10:1000 A:front size 999.99-999.99'
  echo 'shot close 10:1000 A:front size 1000-1000'
  echo 'shot far 1000:0.01 A:front size 0.01-1000'
  echo 'shot back 10:1000 A:back size 0.01-1000'
} > directed
code=0
"$PROGRAM" directed --at 100000,1 > out || code=$?
test "$code" = 1
"$PROGRAM" directed | tail -n 7 >> out
diff - out <<'END'
From 100000,1
  exact  -  aim 1 west (pan 269.8° to 270.2°), 1000.0 squares wide
  close  -  no: too close
  far    -  no: too far
  back   -  no: not A's back
No position for: close, far, back
  close without its views: 0 positions
  close without its size: 99,899 positions
  far without its views: 0 positions
  far without its size: 99,999 positions
  back without its views: 99,899 positions
  back without its size: 0 positions
END

# The picture is 3 squares wide at 300 from the speakers, so rows 302 to 30,000 would all work.
awk 'BEGIN {
  print "A.B"
  for (row = 2; row <= 30000; row++) print "..."
  print "conversation talk A B left\nshot both 1:100 A B"
}' > shaft
code=0
"$PROGRAM" shaft > report || code=$?
test "$code" = 1
test "$(tail -n 1 report)" = '  both across the line: 89,097 positions'
