#!/bin/sh
# Runs the built program, $PROGRAM, on the sample scene. It starts in an empty folder.
set -eu
examples=$(dirname "$0")/../examples

python3 "$examples/old_editor.py" > room.scene
cmp room.scene "$examples/room.scene"

"$PROGRAM" show room.scene > before
grep -qF 'animated: &#2[1].position[2]' before

code=0
"$PROGRAM" convert room.scene --to "$examples/new.catalog" -o new.scene 2> losses || code=$?
test "$code" = 1
grep -qF 'gpu_buffer: now null, as 0xdead00 points to nothing saved' losses
"$PROGRAM" show new.scene | grep -qF 'animated: &#2[1].position[2]'

"$PROGRAM" convert new.scene --to new.scene -o /dev/stdout | cmp - new.scene

# The original is safe even under another name.
ln -s room.scene link
code=0
"$PROGRAM" convert room.scene --to new.scene -o link 2> error || code=$?
test "$code" = 2
cmp room.scene "$examples/room.scene"
