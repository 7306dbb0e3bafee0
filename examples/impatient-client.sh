#!/bin/bash
# A client that survives any one disturbance. It saves its key and retries, as the careful one does,
# but it takes a second silence for a no.
if [ ! -e "$STATE_DIR/key" ]; then
  echo "key-$RANDOM$RANDOM" > "$STATE_DIR/key.new"
  mv "$STATE_DIR/key.new" "$STATE_DIR/key"
fi
key=$(cat "$STATE_DIR/key")

for _ in 1 2; do
  echo "pay $key"
  if read -r -t 1 reply && [ "$reply" = "ok $key" ]; then
    echo "@screen paid Thank you"
    exit
  fi
done
echo "@screen failed Please try again"
