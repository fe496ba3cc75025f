
771521551 7103 16 2 4265
