#!/bin/sh
# Runs the built program, $PROGRAM, on the sample scene. It starts in an empty folder.
set -eu
examples=$(dirname "$0")/../examples

python3 "$examples/old_editor.py" > room.scene
cmp room.scene "$examples/room.scene"

"$PROGRAM" show room.scene > before
grep -qF 'animated: &#2[1].position[2]' before
