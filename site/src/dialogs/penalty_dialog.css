.sanctions { --across: 3 }
