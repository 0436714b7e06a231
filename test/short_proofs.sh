#!/bin/sh
# No proof takes a long search. `stet prove`, which runs before the tests, saves any that does in
# proofs/found/. But `stet add` leaves that folder behind, so a program's release has to search
# again, among different code, and may give up. Add steps to such a proof until it isn't saved.
set -eu

if [ -d proofs/found ] && ls proofs/found | grep .; then
  echo "Those proofs took a long search, so they may fail in a program's release."
  exit 1
fi
