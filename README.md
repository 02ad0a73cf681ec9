# When the Host Leaves

A game relay that keeps a successor ready for the player hosting a match.

    stet build
    tmp/main --listen 127.0.0.1:7777
