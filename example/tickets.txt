42 closed
57 open
