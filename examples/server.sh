#!/bin/bash
# A pretend server that charges once for each key, however often it's asked.
declare -A charged

while read -r verb key; do
  [ "$verb" = pay ] || continue
  if [ -z "${charged[$key]}" ]; then
    charged[$key]=yes
    echo "@charge $key"
  fi
  echo "ok $key"
done
