// Finds and fills the bright specks in an underwater photograph, one row at a time.
