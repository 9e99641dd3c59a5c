# work.sh and opening.sh source this. It has no #! line, so that it isn't run as a test.

# Prints the name of each shape, given a file and a type in it.
#
# `stet eval --cost` reports only the costliest of many cases, so each shape needs a call of its own.
# Asking the type for the names means that a new shape can't be left out. The answer is printed as
# `LINE => "a b c"`, of which this keeps what's in the quotes.
shape_names() {
  answer=$(stet eval "$1" "$2.all.map(shape => shape.name).join(\" \")") || return
  answer=${answer##*=> \"}
  echo "${answer%\"}"
}
