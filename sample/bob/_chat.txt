[3/13/21, 1:05:10 PM] Pops: We are. Your mother is making the lemon cake
[3/13/21, 1:06:59 PM] Sis: Bring chairs please
[3/13/21, 1:20:31 PM] Robert: Wish I could. Prop me up on the sideboard?
[3/13/21, 1:30:00 PM] Pops: How many chairs?
[3/13/21, 1:31:00 PM] Sis: Six
[3/13/21, 1:31:02 PM] Sis: Six
[3/13/21, 1:33:40 PM] Pops: So twelve
[3/13/21, 3:02:12 PM] Pops: Trial run <attached: 00000012-PHOTO.jpg>
