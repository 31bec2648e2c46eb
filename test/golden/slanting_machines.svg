<svg xmlns='http://www.w3.org/2000/svg' width='560' height='300' viewBox='-700 -700 5600 3000'>
<rect x='-700' y='-700' width='5600' height='3000' fill='#171a2e'/>
<g stroke-linecap='round' stroke-linejoin='round'>
<defs><polyline id='road' fill='none' points='0,0 75,31 150,63 225,94 300,125 375,156 450,188 525,219 600,250 675,281 750,313 825,344 900,375 975,406 1050,438 1125,469 1200,500 1280,520 1360,540 1440,560 1520,580 1600,600 1620,660 1675,825 1750,1050 1825,1275 1880,1440 1900,1500 1980,1510 2060,1520 2140,1530 2220,1540 2300,1550 2380,1560 2460,1570 2540,1580 2620,1590 2700,1600 2750,1568 2800,1536 2850,1505 2900,1473 2950,1441 3000,1409 3050,1377 3100,1345 3150,1314 3200,1282 3250,1250 3300,1218 3350,1186 3400,1155 3450,1123 3500,1091 3550,1059 3600,1027 3650,995 3700,964 3750,932 3800,900 3880,900 3960,900 4040,900 4120,900 4200,900'/></defs>
<use href='#road' stroke='#454d7c' stroke-width='490'/>
<use href='#road' stroke='#272c4b' stroke-width='420'/>
<use href='#road' stroke='#454d7c' stroke-width='35' stroke-dasharray='0 175'/>
<g class='shaft'><g transform='translate(1600,600)'><g transform='scale(3.5)'><g transform='rotate(71.6)'>
<rect x='-76' y='-76' width='423' height='152' rx='26' fill='#0c0e1c' stroke='#454d7c' stroke-width='8'/>
<path d='M0-36h271M0 36h271' stroke='#d9a94e' stroke-width='7' opacity='.55'/></g></g></g>
</g><g class='car'><g transform='translate(1900,1500)'><g transform='scale(3.5)'><g transform='rotate(71.6)'><rect x='-66' y='-66' width='132' height='132' rx='20' fill='#4a4030' stroke='#d9a94e' stroke-width='12'/>
<path d='M-34-34L34 34M34-34L-34 34' stroke='#d9a94e' stroke-width='6' opacity='.5'/></g></g></g></g>
<g class='door'><g transform='translate(600,250)'><g transform='scale(3.5)'><g transform='rotate(22.6) translate(0,-60)'><g class='leaf'><g transform='scale(1,0.00)'><rect x='-10' width='20' height='58' fill='#e9edff'/></g></g><rect x='-26' y='-42' width='52' height='42' rx='9' fill='#e9edff'/><g class='light'><g fill='#5df2a0'><circle cy='-21' r='13' stroke='#171a2e' stroke-width='5'/></g></g></g><g transform='rotate(202.6) translate(0,-60)'><g class='leaf'><g transform='scale(1,0.00)'><rect x='-10' width='20' height='58' fill='#e9edff'/></g></g><rect x='-26' y='-42' width='52' height='42' rx='9' fill='#e9edff'/><g class='light'><g fill='#5df2a0'><circle cy='-21' r='13' stroke='#171a2e' stroke-width='5'/></g></g></g></g></g>
</g><g class='turnstile'><g transform='translate(3250,1250)'><g transform='scale(3.5)'><g transform='rotate(-32.5) translate(0,-70)'>
<circle r='104' fill='#8f98cc' fill-opacity='.16' stroke='#454d7c' stroke-width='5'/>
<g class='arm' stroke='#e9edff' stroke-width='12'><g transform='rotate(-104.0)'><path d='M0 0v104' transform='rotate(0)'/><path d='M0 0v104' transform='rotate(120)'/><path d='M0 0v104' transform='rotate(240)'/></g></g>
<circle class='hub' r='19' fill='#d9a94e'/></g></g></g>
</g><g class='traveler'><g visibility='visible'><g transform='translate(600,250)'><g fill='#ffb360'><g transform='scale(3.5)'><circle r='47' stroke='#171a2e' stroke-width='6'/><g transform='translate(13,5)'><g transform='scale(1,1)'><path d='M-15-6v6M15-6v6' stroke='#fff' stroke-width='25'/>
<path d='M-15-5v5M15-5v5' stroke='#171a2e' stroke-width='13'/></g></g></g></g></g></g></g>
<g class='traveler'><g visibility='visible'><g transform='translate(2140,1530)'><g fill='#eb77bd'><g transform='scale(3.5)'><circle r='47' stroke='#171a2e' stroke-width='6'/><g transform='translate(14,2)'><g transform='scale(1,1)'><path d='M-15-6v6M15-6v6' stroke='#fff' stroke-width='25'/>
<path d='M-15-5v5M15-5v5' stroke='#171a2e' stroke-width='13'/></g></g></g></g></g></g></g>
<g class='traveler'><g visibility='visible'><g transform='translate(3450,1123)'><g fill='#60beff'><g transform='scale(3.5)'><circle r='47' stroke='#171a2e' stroke-width='6'/><g transform='translate(12,-8)'><g transform='scale(1,1)'><path d='M-15-6v6M15-6v6' stroke='#fff' stroke-width='25'/>
<path d='M-15-5v5M15-5v5' stroke='#171a2e' stroke-width='13'/></g></g></g></g></g></g></g>
<g class='roof'><g transform='translate(0,0)'><g transform='scale(3.5)'><rect x='-78' y='-78' width='156' height='156' rx='12' fill='#ffe066' stroke='#171a2e' stroke-width='8'/>
<path d='M0 0L74-74V74z' opacity='.2'/><path d='M0 0L74 74H-74z' opacity='.36'/>
<path d='M0 0L-74-74H74z' fill='#fff' opacity='.3'/></g></g>
</g><g class='roof'><g transform='translate(4200,900)'><g transform='scale(3.5)'><rect x='-78' y='-78' width='156' height='156' rx='12' fill='#67e4ba' stroke='#171a2e' stroke-width='8'/>
<path d='M0 0L74-74V74z' opacity='.2'/><path d='M0 0L74 74H-74z' opacity='.36'/>
<path d='M0 0L-74-74H74z' fill='#fff' opacity='.3'/></g></g>
</g></g></svg>
