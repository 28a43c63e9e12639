# Merge desk
A TCP server on which reviewers merge duplicate customer records.

    stet build
    REVIEWERS=ann:ann-0123456789abcdef tmp/main --listen 127.0.0.1:7000 --data data
