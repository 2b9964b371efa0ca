# Sharing a Room by Roster
A UDP server that finds a mining camp room whose other occupants will be away. SPEC.md is the brief.
