# farcopy
A circular journal that ships disk writes to a faraway copy, and keeps that copy consistent.
