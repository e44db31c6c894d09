# Cheque Run Printer
A TCP server that issues cheque numbers in strict sequence, and keeps the register on disk.
