# Runs the rig with its own process id in $RIG, so that its programs can signal or inspect it. The id
# is this script's, which `exec` passes on.
export RIG=$$
exec "$@"
