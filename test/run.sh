#!/bin/sh
# Runs the built program, $PROGRAM, on the sample scene. It starts in an empty folder.
set -eu
examples=$(dirname "$0")/../examples

python3 "$examples/old_editor.py" > room.scene
cmp room.scene "$examples/room.scene"

"$PROGRAM" show room.scene > before
grep -qF 'animated: &#2[1].position[2]' before

code=0
"$PROGRAM" convert room.scene --to "$examples/new.catalog" -o new.scene 2> losses || code=$?
test "$code" = 1
grep -qF 'gpu_buffer: now null, as 0xdead00 points to nothing saved' losses
"$PROGRAM" show new.scene | grep -qF 'animated: &#2[1].position[2]'

"$PROGRAM" convert new.scene --to new.scene -o /dev/stdout | cmp - new.scene

# With the sample's rules, nothing is left to report.
"$PROGRAM" convert room.scene --to "$examples/new.catalog" --rules "$examples/new.rules" -o ruled
"$PROGRAM" show ruled | grep -qF '{ weight: 1, position: [1, 0, 0.5] }'

# The original is safe even under another name.
ln -s room.scene link
code=0
"$PROGRAM" convert room.scene --to new.scene -o link 2> error || code=$?
test "$code" = 2
cmp room.scene "$examples/room.scene"

# If the losses can't be reported, here to a full disk or a closed pipe, nothing is saved.
python3 - <<'PYTHON'
import os, subprocess

reader, closed_pipe = os.pipe()
os.close(reader)
for stderr in [os.open("/dev/full", os.O_WRONLY), closed_pipe]:
    command = [os.environ["PROGRAM"], "convert", "room.scene", "--to", "new.scene", "-o", "untold"]
    code = subprocess.run(command, stderr=stderr).returncode
    assert not os.path.exists("untold"), "saved without a report"
    assert code == 2, code
PYTHON
