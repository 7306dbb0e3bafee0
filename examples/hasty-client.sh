#!/bin/bash
# A client with two common mistakes. It keeps its key only in memory, and it takes silence for a no.
key="key-$RANDOM$RANDOM"

echo "pay $key"
if read -r -t 1 reply && [ "$reply" = "ok $key" ]; then
  echo "@screen paid Thank you"
else
  echo "@screen failed Please try again"
fi
