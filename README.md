# despeck

Finds and fills the bright specks in huge underwater photographs, holding only a narrow band of rows.
