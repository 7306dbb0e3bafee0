#!/bin/bash
# A client that tells the truth on an empty phone. But after a restart it trusts any receipt that it
# finds, even one from an earlier payment, such as the one in used-phone/.
cd "$STATE_DIR"
mkdir -p current
if [ ! -e key ]; then
  echo "key-$RANDOM$RANDOM" > key.new
  mv key.new key
elif [ -e current/receipt ]; then
  echo "@screen paid Thank you"
  exit
fi
key=$(cat key)

echo "pay $key"
if read -r -t 1 reply && [ "$reply" = "ok $key" ]; then
  echo "$reply" > current/receipt
  echo "@screen paid Thank you"
else
  echo "@screen unknown We'll let you know"
fi
