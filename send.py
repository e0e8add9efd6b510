"""Sends requests to the server on port 7400, and prints its replies.

Type the requests, or run `python3 send.py < scene.txt`.
"""
import os, socket, sys, threading

server = socket.create_connection(("127.0.0.1", 7400))

def send():
    while data := os.read(sys.stdin.fileno(), 65536):
        server.sendall(data)
    server.sendall(b"\n")  # A last line without a newline wouldn't be run.
    server.shutdown(socket.SHUT_WR)

# Replies are read while requests are sent, or a large scene would leave each side waiting.
threading.Thread(target=send, daemon=True).start()
while replies := server.recv(65536):
    sys.stdout.buffer.write(replies)
    sys.stdout.buffer.flush()
