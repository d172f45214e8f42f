# The other scripts here read this one. It has no #! line, so it isn't run as a test.

# Ends the script unless the file `out` contains this text.
expect_text() {
  grep -qF -- "$1" out || { echo "expected '$1', but the output ends: $(tail -n 40 out)"; exit 1; }
}
