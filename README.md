# Play the Unkind Scheduler

A TCP dialogue in which students break small concurrent programs, and then repair them.

    stet build
    tmp/main --listen 127.0.0.1:9000
