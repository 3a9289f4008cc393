# Spare Part Substitute Finder

A UDP server that tells an Arctic mine which stocked parts can replace an old part number, and
whether they'll last until the next ship. SPEC.md has the brief.
