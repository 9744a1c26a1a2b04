#!/bin/sh
# Saved games and shared links name a puzzle only by its level and number, so none may ever change.
# This makes all 39,996 of them, which also shows that the generator finishes for each.
set -eu

cd "$(dirname "$0")/../.."
folder=$(mktemp -d)
trap 'rm -r "$folder"' EXIT

stet build census/main.stet -o "$folder/shifts"
"$folder/shifts" > "$folder/digests"
diff - "$folder/digests" <<END
breakfast 8a3388dfb547a78270a29d09f4a91e666c4a190713dd1ca6a5ba1affbf9ed996
lunch df675ca79b274454001b866f59787f5287c98a8697cb4ece37580981f38285ca
dinner df6b7ab93bcf3ad74f4b5b483e8a7239f1ee4aac61b7d84bfe17225bcecee04c
banquet d79f59478e06093bd6987b999095a85c0f9ee7cf0b298708e4c68f529d623b9c
END
