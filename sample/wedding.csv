name,width,height,time,faces
dress.jpg,4000,6000,2026-06-20 10:05:12,
rings.jpg,6000,4000,2026-06-20 10:11:40,
bride-mirror.jpg,4000,6000,2026-06-20 10:42:03,1500 1200 1000 1200
bridesmaids.jpg,6000,4000,2026-06-20 10:58:31,900 1000 450 550; 2750 900 500 600; 4600 1050 450 550
groom-tie.jpg,4000,6000,2026-06-20 11:20:09,1400 700 1200 1400
bouquet.jpg,4000,4000,2026-06-20 11:34:55,
church.jpg,9000,3000,2026-06-20 13:31:00,
aisle.jpg,4000,6000,2026-06-20 14:01:47,1200 1500 500 600; 2300 1400 500 600
vows.jpg,6000,4000,2026-06-20 14:18:22,1500 900 600 700; 3900 850 600 700
kiss.jpg,6000,4000,2026-06-20 14:31:05,2400 1000 650 750; 3000 950 650 750
confetti.jpg,6000,4000,2026-06-20 14:50:18,1800 1400 350 420; 2250 1350 350 420
grandma-phone.jpg,1600,1200,2026-06-20 15:12:44,600 250 380 450
family.jpg,6000,4000,2026-06-20 15:25:30,700 1300 300 360; 1900 1250 300 360; 3700 1250 300 360; 5000 1300 300 360
orchard.jpg,6000,4000,2026-06-20 16:40:02,4300 1700 220 260; 4600 1680 220 260
cake.jpg,4000,5000,2026-06-20 19:15:27,
first-dance.jpg,6000,4000,2026-06-20 21:02:51,1300 800 500 600; 1850 850 500 600
sparklers.jpg,6400,3600,2026-06-20 23:45:10,
