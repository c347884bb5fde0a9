# Remote Track Drift Logger

A UDP server that watches copies of remote guests' RTP and RTCP packets (RFC 3550), and writes alignment and dropout markers for their tracks. It never decodes audio.
