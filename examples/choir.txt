// From left to right, as the ringers see the table.
Ann: swap 2s, keeps G4 A4
Ben
Cy
Dee: swap 800ms
Mary Jo: right hand only, range C6 to G6
