13/03/2021, 17:58 - Messages and calls are end-to-end encrypted.
13/03/2021, 18:00 - Ann: Who's coming to lunch on Sunday?
13/03/2021, 18:05 - Dad: We are. Your mother is making the lemon cake
13/03/2021, 18:06 - Ann: Bring chairs please
13/03/2021, 18:20 - Bob: Wish I could. Prop me up on the sideboard?
13/03/2021, 18:30 - Dad: How many chairs?
