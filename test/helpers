# What the scripts share for testing whole reports of the built program, $PROGRAM.

# Runs the program, which has to succeed and print just what's on standard input.
expect_report() {
  "$PROGRAM" "$@" > out < /dev/null
  diff - out || { echo "$*: the report differs"; exit 1; }
}

# Prints a room's file: a plastered hall that's $1 m wide and $2 m long, with its right wall made of
# $3, and then the lines on standard input.
hall() {
  cat <<END
floor wood
ceiling plaster at 5
wall a plaster from 0 0 to $1 0
wall b $3 from $1 0 to $1 $2
wall c plaster from $1 $2 to 0 $2
wall d plaster from 0 $2 to 0 0
END
  cat
}
