# Each script here begins by reading this. Run them from the project's top, after `stet build`.
# It moves to an empty folder, and sets PROGRAM and PORT, as the gate does for those in test/.
set -e
project=$PWD
folder=$(mktemp -d)
trap 'rm -rf "$folder"' EXIT
cd "$folder"
export PROGRAM="$project/tmp/main" PORT="${PORT:-7411}" PYTHONPATH="$project/test"
