# Multitrack caseworker queue

A line-protocol server that queues requests for public records, and hands them to caseworkers.
