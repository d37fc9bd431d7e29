# Writes logs as a rig's scripts would. A command that logtree starts can load this too.

# `say arm:homing arm:PASSED` adds those lines to arm.log, each at a file time of its own.
say() {
  for line in "$@"; do
    echo "${line#*:}" >> "${line%%:*}.log"
    sleep 0.05
  done
}

# reuse HOW LOG: readies a log for another attempt or run. HOW is emptied, replaced or added_to.
reuse() {
  case $1 in
    emptied) : > "$2" ;;
    replaced) rm "$2" ;;
  esac
}
