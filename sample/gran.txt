24.12.21, 16:10 - Annie added you
24.12.21, 16:42 - Gran: Is this thing on
24.12.21, 16:43 - Annie: It is! Merry Christmas, Gran
24.12.21, 16:50 - Gran: <Media omitted>
