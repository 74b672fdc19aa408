# bytes seek_sectors service_nanos
4096 0 95000
4096 673000000 14061000
1048576 63013 11947000
4096 1025000000 9073000
4096 0 118000
4096 553000000 15687000
1048576 41498 11512000
4096 779000000 11141000
4096 0 125000
4096 1021000000 15804000
1048576 46013 12235000
4096 694000000 11799000
4096 0 120000
4096 695000000 14388000
1048576 57289 7124000
4096 605000000 10611000
4096 0 128000
4096 583000000 12935000
1048576 58561 7254000
4096 815000000 15745000
4096 0 118000
4096 936000000 14994000
1048576 45942 12964000
4096 995000000 10197000
4096 0 121000
4096 0 97000
4096 0 124000
4096 0 119000
4096 0 126000
4096 0 122000
4096 0 96000
4096 0 120000
4096 0 127000
4096 0 123000
