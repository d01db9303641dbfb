CUSTOMER  SERVER  FROM  NOW  RESULT
acme      east       0    5  upgraded
birch     east       2    5  upgraded
cobalt    east       3    3  rolled back: step 5 (unique_number) failed: duplicate key
delta     east       5    5  already at the target
ember     west       1    3  rollback stopped at an irreversible step
fjord     west       3    5  upgraded
grove     west       ?    ?  history disagrees, left alone

Hand repairs
  ember on west
    step 5 (unique_number) failed: duplicate key
    step 3 (drop_total) is irreversible
    to do: fix the failure and run again, or restore version 1 by hand
  grove on west
    history entry 2 (hotfix_rounding) should be add_cents
    to do: bring the schema and its history in line with the official steps, and run again

At version 5: 4 of 7. Hand repairs: 2.
