#!/bin/bash
# A client that tells the truth. It saves its key before it asks for anything, so that a restart
# asks for the same payment. If no answer comes, it admits that it doesn't know.
if [ ! -e "$STATE_DIR/key" ]; then
  echo "key-$RANDOM$RANDOM" > "$STATE_DIR/key.new"
  mv "$STATE_DIR/key.new" "$STATE_DIR/key"
fi
key=$(cat "$STATE_DIR/key")

for _ in 1 2; do
  echo "pay $key"
  if read -r -t 1 reply && [ "$reply" = "ok $key" ]; then
    echo "@screen paid Thank you"
    exit
  fi
done
echo "@screen unknown We'll let you know"
