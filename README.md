# leb
Logical erase block volumes: a thin layer that shares one raw flash chip among several volumes.
