# What the new editor means by the changes in new.catalog.
default Vertex.weight = 1
drop Vertex.flags
drop Mesh.gpu_buffer  # It's stale in every scene.
