CUSTOMER  SERVER  FROM  NOW  RESULT
acme      east       0    0  held back
birch     east       2    2  held back
cobalt    east       3    3  rolled back: step 5 (unique_number) failed: duplicate key
delta     east       5    5  already at the target
ember     west       1    1  held back
fjord     west       3    3  rolled back: step 5 (unique_number) failed: duplicate key
grove     west       ?    ?  history disagrees, left alone

Hand repairs
  grove on west
    history entry 2 (hotfix_rounding) should be add_cents
    to do: bring the schema and its history in line with the official steps, and run again

Halted after wave canaries: 2 of 2 missed the target. Held back: 3.
At version 5: 1 of 7. Hand repairs: 1.
