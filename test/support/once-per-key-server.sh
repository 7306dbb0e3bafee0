# Charges once for each key, however often it's asked. A `status` only asks about the key.
while read -r verb key; do
  if [ "$verb" != status ] && [ ! -e "$STATE_DIR/$key" ]; then
    : > "$STATE_DIR/$key"
    echo "@charge $key"
  fi

  if [ -e "$STATE_DIR/$key" ]; then echo "ok $key"; else echo "none $key"; fi
done
