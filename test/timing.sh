# The scripts that time the built program, $PROGRAM, read these functions in.

bowl() { timeout 10 "$PROGRAM" "$@"; }

# time_choices PLAN LEDGER CHOICE...
# Gives each choice ten seconds for 30 cards, and ten for 50 lines from deep in the list.
time_choices() {
  plan=$1 ledger=$2
  shift 2
  for choice in "$@"; do
    bowl issue "$plan" "$ledger" --new --cards 30 $choice > cards
    [ "$(grep -c '|  Card ' cards)" -eq 30 ]
    bowl list "$plan" --from 1,000,000,000,000,000,000,000 $choice > lines 2> note
    [ "$(wc -l < lines)" -eq 50 ]
  done
}
