# A lotus pond, for a bowl with twelve places on its rim.
places 12
motifs lotus wave cloud fish-left fish-right
mirror fish-left fish-right
reflections same

apart lotus lotus
apart cloud fish-left
