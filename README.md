# Drone Test Flight Filing

A TCP server with which several teams file timed flight paths over one test field.

    stet build
    tmp/main --listen 127.0.0.1:7400 --data data
