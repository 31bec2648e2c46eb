<svg xmlns='http://www.w3.org/2000/svg' width='476' height='276' viewBox='-480 -1080 4760 2760'>
<rect x='-480' y='-1080' width='4760' height='2760' fill='#171a2e'/>
<g stroke-linecap='round' stroke-linejoin='round'>
<defs><polyline id='road' fill='none' points='0,0 40,0 80,0 120,0 160,0 200,0 240,0 280,0 320,0 360,0 400,0 440,0 480,0 520,0 560,0 600,0 640,0 680,0 720,0 760,0 800,0 840,0 880,0 920,0 960,0 1000,0 1040,0 1080,0 1120,0 1160,0 1200,0 1240,0 1280,0 1320,0 1360,0 1400,0 1440,0 1480,0 1520,0 1560,0 1600,0 1640,0 1680,0 1720,0 1760,0 1800,0 1840,0 1880,0 1920,0 1960,0 2000,0 2040,1 2080,5 2120,12 2159,21 2197,33 2234,48 2271,64 2306,84 2340,105 2372,129 2402,155 2431,183 2458,213 2483,244 2506,277 2526,312 2544,347 2560,384 2573,422 2584,461 2592,500 2597,540 2600,580 2600,620 2597,660 2592,700 2584,739 2573,778 2560,816 2544,853 2526,888 2506,923 2483,956 2458,987 2431,1017 2402,1045 2372,1071 2340,1095 2306,1116 2271,1136 2234,1152 2197,1167 2159,1179 2120,1188 2080,1195 2040,1199 2000,1200 1961,1199 1922,1195 1883,1188 1845,1180 1807,1168 1770,1154 1735,1138 1700,1120 1667,1099 1635,1076 1604,1051 1576,1024 1549,996 1524,965 1501,933 1480,900 1462,865 1446,830 1432,793 1420,755 1412,717 1405,678 1401,639 1400,600 1400,560 1400,520 1400,480 1400,440 1400,400 1400,360 1400,320 1400,280 1400,240 1400,200 1400,160 1400,120 1400,80 1400,40 1400,0 1400,-40 1400,-80 1400,-120 1400,-160 1400,-200 1400,-240 1400,-280 1400,-320 1400,-360 1400,-400 1400,-440 1400,-480 1400,-520 1400,-560 1400,-600 1413,-600 1452,-600 1515,-600 1599,-600 1700,-600 1815,-600 1937,-600 2063,-600 2185,-600 2300,-600 2401,-600 2485,-600 2548,-600 2587,-600 2600,-600 2627,-600 2655,-600 2682,-600 2709,-600 2736,-600 2764,-600 2791,-600 2818,-600 2845,-600 2873,-600 2900,-600 2927,-600 2955,-600 2982,-600 3009,-600 3036,-600 3064,-600 3091,-600 3118,-600 3145,-600 3173,-600 3200,-600 3227,-600 3255,-600 3282,-600 3309,-600 3336,-600 3364,-600 3391,-600 3418,-600 3445,-600 3473,-600 3500,-600 3527,-600 3555,-600 3582,-600 3609,-600 3636,-600 3664,-600 3691,-600 3718,-600 3745,-600 3773,-600 3800,-600'/></defs>
<use href='#road' stroke='#454d7c' stroke-width='336'/>
<use href='#road' stroke='#272c4b' stroke-width='288'/>
<use href='#road' stroke='#454d7c' stroke-width='24' stroke-dasharray='0 120'/>
<g class='wait'><g transform='translate(1400,600)'><g transform='scale(2.4)'><circle r='52' fill='#272c4b' stroke='#8f98cc' stroke-width='6'/>
<path d='M-13-18v36M13-18v36' stroke='#8f98cc' stroke-width='12'/></g></g>
</g><g class='shaft'><g transform='translate(1400,-600)'><g transform='scale(2.4)'><g transform='rotate(0.0)'>
<rect x='-76' y='-76' width='652' height='152' rx='26' fill='#0c0e1c' stroke='#454d7c' stroke-width='8'/>
<path d='M0-36h500M0 36h500' stroke='#d9a94e' stroke-width='7' opacity='.55'/></g></g></g>
</g><g class='car'><g transform='translate(1400,-600)'><animateTransform attributeName='transform' type='translate' calcMode='discrete' dur='2s' begin='-0.01s' repeatCount='indefinite' values='1400,-600;1400,-600;1400,-600;1400,-600;1400,-600;1400,-600;1400,-600;1400,-600;1400,-600;1400,-600;1413,-600;1452,-600;1515,-600;1599,-600;1700,-600;1815,-600;1937,-600;2063,-600;2185,-600;2300,-600;2401,-600;2485,-600;2548,-600;2587,-600;2600,-600;2600,-600;2600,-600;2600,-600;2600,-600;2600,-600;2600,-600;2600,-600;2600,-600;2600,-600;2600,-600;2587,-600;2548,-600;2485,-600;2401,-600;2300,-600;2185,-600;2063,-600;1937,-600;1815,-600;1700,-600;1599,-600;1515,-600;1452,-600;1413,-600;1400,-600'/>
<g transform='scale(2.4)'><g transform='rotate(0.0)'><rect x='-66' y='-66' width='132' height='132' rx='20' fill='#4a4030' stroke='#d9a94e' stroke-width='12'/>
<path d='M-34-34L34 34M34-34L-34 34' stroke='#d9a94e' stroke-width='6' opacity='.5'/></g></g></g></g>
<g class='door'><g transform='translate(1000,0)'><g transform='scale(2.4)'><g transform='rotate(0.0) translate(0,-60)'><g class='leaf'><g transform='scale(1,1.00)'><animateTransform attributeName='transform' type='scale' calcMode='discrete' dur='2s' begin='-0.01s' repeatCount='indefinite' values='1,1.00;1,1.00;1,1.00;1,1.00;1,1.00;1,1.00;1,1.00;1,1.00;1,1.00;1,1.00;1,1.00;1,1.00;1,1.00;1,1.00;1,0.80;1,0.60;1,0.40;1,0.20;1,0.00;1,0.00;1,0.00;1,0.00;1,0.00;1,0.00;1,0.00;1,0.00;1,0.00;1,0.00;1,0.00;1,0.00;1,0.00;1,0.00;1,0.00;1,0.20;1,0.40;1,0.60;1,0.80;1,1.00;1,1.00;1,1.00;1,1.00;1,1.00;1,1.00;1,1.00;1,1.00;1,1.00;1,1.00;1,1.00;1,1.00;1,1.00'/>
<rect x='-10' width='20' height='58' fill='#e9edff'/></g></g><rect x='-26' y='-42' width='52' height='42' rx='9' fill='#e9edff'/><g class='light'><g fill='#ff5a68'><animate attributeName='fill' calcMode='discrete' dur='2s' begin='-0.01s' repeatCount='indefinite' values='#ff5a68;#ff5a68;#ff5a68;#ff5a68;#ff5a68;#ff5a68;#ff5a68;#ff5a68;#ff5a68;#ff5a68;#ff5a68;#ff5a68;#ff5a68;#ff5a68;#ff5a68;#ff5a68;#ff5a68;#ff5a68;#5df2a0;#5df2a0;#5df2a0;#5df2a0;#5df2a0;#5df2a0;#5df2a0;#5df2a0;#5df2a0;#5df2a0;#5df2a0;#5df2a0;#5df2a0;#5df2a0;#5df2a0;#ff5a68;#ff5a68;#ff5a68;#ff5a68;#ff5a68;#ff5a68;#ff5a68;#ff5a68;#ff5a68;#ff5a68;#ff5a68;#ff5a68;#ff5a68;#ff5a68;#ff5a68;#ff5a68;#ff5a68'/>
<circle cy='-21' r='13' stroke='#171a2e' stroke-width='5'/></g></g></g><g transform='rotate(180.0) translate(0,-60)'><g class='leaf'><g transform='scale(1,1.00)'><animateTransform attributeName='transform' type='scale' calcMode='discrete' dur='2s' begin='-0.01s' repeatCount='indefinite' values='1,1.00;1,1.00;1,1.00;1,1.00;1,1.00;1,1.00;1,1.00;1,1.00;1,1.00;1,1.00;1,1.00;1,1.00;1,1.00;1,1.00;1,0.80;1,0.60;1,0.40;1,0.20;1,0.00;1,0.00;1,0.00;1,0.00;1,0.00;1,0.00;1,0.00;1,0.00;1,0.00;1,0.00;1,0.00;1,0.00;1,0.00;1,0.00;1,0.00;1,0.20;1,0.40;1,0.60;1,0.80;1,1.00;1,1.00;1,1.00;1,1.00;1,1.00;1,1.00;1,1.00;1,1.00;1,1.00;1,1.00;1,1.00;1,1.00;1,1.00'/>
<rect x='-10' width='20' height='58' fill='#e9edff'/></g></g><rect x='-26' y='-42' width='52' height='42' rx='9' fill='#e9edff'/><g class='light'><g fill='#ff5a68'><animate attributeName='fill' calcMode='discrete' dur='2s' begin='-0.01s' repeatCount='indefinite' values='#ff5a68;#ff5a68;#ff5a68;#ff5a68;#ff5a68;#ff5a68;#ff5a68;#ff5a68;#ff5a68;#ff5a68;#ff5a68;#ff5a68;#ff5a68;#ff5a68;#ff5a68;#ff5a68;#ff5a68;#ff5a68;#5df2a0;#5df2a0;#5df2a0;#5df2a0;#5df2a0;#5df2a0;#5df2a0;#5df2a0;#5df2a0;#5df2a0;#5df2a0;#5df2a0;#5df2a0;#5df2a0;#5df2a0;#ff5a68;#ff5a68;#ff5a68;#ff5a68;#ff5a68;#ff5a68;#ff5a68;#ff5a68;#ff5a68;#ff5a68;#ff5a68;#ff5a68;#ff5a68;#ff5a68;#ff5a68;#ff5a68;#ff5a68'/>
<circle cy='-21' r='13' stroke='#171a2e' stroke-width='5'/></g></g></g></g></g>
</g><g class='turnstile'><g transform='translate(3200,-600)'><g transform='scale(2.4)'><g transform='rotate(0.0) translate(0,-70)'>
<circle r='104' fill='#8f98cc' fill-opacity='.16' stroke='#454d7c' stroke-width='5'/>
<g class='arm' stroke='#e9edff' stroke-width='12'><g transform='rotate(-93.0)'><animateTransform attributeName='transform' type='rotate' calcMode='discrete' dur='2s' begin='-0.01s' repeatCount='indefinite' values='-93.0;-99.0;-104.3;-108.7;-112.4;-115.6;-118.4;-120.0;-120.0;0.0;0.0;0.0;0.0;0.0;0.0;0.0;0.0;0.0;0.0;0.0;0.0;0.0;0.0;0.0;0.0;0.0;0.0;0.0;0.0;0.0;0.0;0.0;0.0;0.0;0.0;0.0;-1.6;-4.4;-7.6;-11.3;-15.7;-21.0;-27.0;-34.0;-41.9;-50.9;-60.0;-69.1;-78.1;-86.0'/>
<path d='M0 0v104' transform='rotate(0)'/><path d='M0 0v104' transform='rotate(120)'/><path d='M0 0v104' transform='rotate(240)'/></g></g>
<circle class='hub' r='19' fill='#d9a94e'/></g></g></g>
</g><g class='traveler'><g visibility='visible'><g transform='translate(0,0)'><animateTransform attributeName='transform' type='translate' calcMode='discrete' dur='2s' begin='-0.01s' repeatCount='indefinite' values='0,0;40,0;80,0;120,0;160,0;200,0;240,0;280,0;320,0;360,0;400,0;440,0;480,0;520,0;560,0;600,0;640,0;680,0;720,0;760,0;800,0;840,0;880,0;920,0;960,0;1000,0;1040,0;1080,0;1120,0;1160,0;1200,0;1240,0;1280,0;1320,0;1360,0;1400,0;1440,0;1480,0;1520,0;1560,0;1600,0;1640,0;1680,0;1720,0;1760,0;1800,0;1840,0;1880,0;1920,0;1960,0'/>
<g fill='#ffe066'><animate attributeName='fill' calcMode='discrete' dur='2s' begin='-0.01s' repeatCount='indefinite' values='#ffe066;#ffdf66;#ffdd66;#ffdb66;#ffd966;#ffd865;#ffd665;#ffd465;#ffd265;#ffd164;#ffcf64;#ffcd64;#ffcb64;#ffca63;#ffc863;#ffc663;#ffc463;#ffc362;#ffc162;#ffbf62;#ffbd62;#ffbc62;#ffba61;#ffb861;#ffb661;#ffb561;#ffb360;#ffb160;#ffaf60;#ffae60;#ffac5f;#ffaa5f;#ffa85f;#ffa75f;#ffa55e;#ffa35e;#ffa15e;#ffa05e;#ff9e5d;#ff9c5d;#ff9a5d;#ff995d;#ff975d;#ff965d;#ff955e;#ff9460;#ff9362;#ff9263;#ff9165;#ff9066'/>
<g transform='scale(2.4)'><circle r='47' stroke='#171a2e' stroke-width='6'/><g transform='translate(14,0)'><g transform='scale(1,1)'><path d='M-15-6v6M15-6v6' stroke='#fff' stroke-width='25'/>
<path d='M-15-5v5M15-5v5' stroke='#171a2e' stroke-width='13'/></g></g></g></g></g></g></g>
<g class='traveler'><g visibility='visible'><g transform='translate(2000,0)'><animateTransform attributeName='transform' type='translate' calcMode='discrete' dur='2s' begin='-0.01s' repeatCount='indefinite' values='2000,0;2040,1;2080,5;2120,12;2159,21;2197,33;2234,48;2271,64;2306,84;2340,105;2372,129;2402,155;2431,183;2458,213;2483,244;2506,277;2526,312;2544,347;2560,384;2573,422;2584,461;2592,500;2597,540;2600,580;2600,620;2597,660;2592,700;2584,739;2573,778;2560,816;2544,853;2526,888;2506,923;2483,956;2458,987;2431,1017;2402,1045;2372,1071;2340,1095;2306,1116;2271,1136;2234,1152;2197,1167;2159,1179;2120,1188;2080,1195;2040,1199;2000,1200;1961,1199;1922,1195'/>
<g fill='#ff8f68'><animate attributeName='fill' calcMode='discrete' dur='2s' begin='-0.01s' repeatCount='indefinite' values='#ff8f68;#ff8e6a;#ff8d6b;#ff8c6d;#ff8b6f;#ff8a70;#ff8972;#ff8873;#ff8875;#ff8777;#ff8678;#ff857a;#ff847b;#ff837d;#ff827f;#ff8180;#ff8082;#ff7f83;#ff7e85;#ff7d87;#ff7c88;#ff7b8a;#ff7a8c;#ff798d;#ff788f;#ff7790;#ff7692;#ff7694;#ff7595;#ff7497;#ff7398;#ff729a;#ff719c;#ff709d;#ff6f9f;#ff6ea1;#fd6fa3;#fb6fa5;#fa70a8;#f871aa;#f771ac;#f572ae;#f473b1;#f274b3;#f174b5;#ef75b7;#ee76ba;#ec76bc;#eb77be;#e978c0'/>
<g transform='scale(2.4)'><circle r='47' stroke='#171a2e' stroke-width='6'/><g transform='translate(14,1)'><animateTransform attributeName='transform' type='translate' calcMode='discrete' dur='2s' begin='-0.01s' repeatCount='indefinite' values='14,1;14,1;14,2;14,3;13,4;13,5;13,6;12,7;12,8;11,8;11,9;10,10;9,10;9,11;8,12;7,12;6,12;6,13;5,13;4,13;3,14;2,14;1,14;0,14;-1,14;-2,14;-3,14;-4,13;-5,13;-6,13;-6,12;-7,12;-8,12;-9,11;-9,10;-10,10;-11,9;-11,8;-12,8;-12,7;-13,6;-13,5;-13,4;-14,3;-14,2;-14,1;-14,0;-14,-0;-14,-1;-14,-2'/>
<g transform='scale(1,1)'><path d='M-15-6v6M15-6v6' stroke='#fff' stroke-width='25'/>
<path d='M-15-5v5M15-5v5' stroke='#171a2e' stroke-width='13'/></g></g></g></g></g></g></g>
<g class='traveler'><g visibility='visible'><g transform='translate(1883,1188)'><animateTransform attributeName='transform' type='translate' calcMode='discrete' dur='2s' begin='-0.01s' repeatCount='indefinite' values='1883,1188;1845,1180;1807,1168;1770,1154;1735,1138;1700,1120;1667,1099;1635,1076;1604,1051;1576,1024;1549,996;1524,965;1501,933;1480,900;1462,865;1446,830;1432,793;1420,755;1412,717;1405,678;1401,639;1400,600;1400,600;1400,600;1400,600;1400,600;1400,600;1400,600;1400,600;1400,600;1400,560;1400,520;1400,480;1400,440;1400,400;1400,360;1400,320;1400,280;1400,240;1400,200;1400,160;1400,120;1400,80;1400,40;1400,0;1400,-40;1400,-80;1400,-120;1400,-160;1400,-200'/>
<g fill='#e779c3'><animate attributeName='fill' calcMode='discrete' dur='2s' begin='-0.01s' repeatCount='indefinite' values='#e779c3;#e679c5;#e47ac7;#e37bc9;#e17bcc;#e07cce;#de7dd0;#dd7ed2;#db7ed5;#da7fd7;#d880d9;#d780db;#d581de;#d382e0;#d283e2;#d083e4;#cf84e7;#cd85e9;#cc85eb;#ca86ed;#c987f0;#c788f2;#c788f2;#c788f2;#c788f2;#c788f2;#c788f2;#c788f2;#c788f2;#c788f2;#c688f4;#c489f6;#c38af9;#c18afb;#bf8bfd;#be8cff;#bb8dff;#b98eff;#b790ff;#b591ff;#b292ff;#b093ff;#ae94ff;#ac95ff;#aa97ff;#a798ff;#a599ff;#a39aff;#a19bff;#9e9dff'/>
<g transform='scale(2.4)'><circle r='47' stroke='#171a2e' stroke-width='6'/><g transform='translate(-14,-3)'><animateTransform attributeName='transform' type='translate' calcMode='discrete' dur='2s' begin='-0.01s' repeatCount='indefinite' values='-14,-3;-13,-4;-13,-5;-13,-6;-12,-7;-12,-7;-11,-8;-11,-9;-10,-10;-10,-10;-9,-11;-8,-11;-7,-12;-7,-12;-6,-13;-5,-13;-4,-13;-3,-14;-2,-14;-1,-14;-1,-14;-0,-14;-0,-14;-0,-14;-0,-14;-0,-14;-0,-14;-0,-14;-0,-14;-0,-14;0,-14;0,-14;0,-14;0,-14;0,-14;0,-14;0,-14;0,-14;0,-14;0,-14;0,-14;0,-14;0,-14;0,-14;0,-14;0,-14;0,-14;0,-14;0,-14;0,-14'/>
<g transform='scale(1,1)'><animateTransform attributeName='transform' type='scale' calcMode='discrete' dur='2s' begin='-0.01s' repeatCount='indefinite' values='1,1;1,1;1,1;1,1;1,1;1,1;1,1;1,1;1,1;1,1;1,1;1,1;1,1;1,1;1,1;1,1;1,1;1,1;1,1;1,1;1,1;1,1;1,.3;1,.3;1,.3;1,.3;1,.3;1,.3;1,.3;1,.3;1,1;1,1;1,1;1,1;1,1;1,1;1,1;1,1;1,1;1,1;1,1;1,1;1,1;1,1;1,1;1,1;1,1;1,1;1,1;1,1'/>
<path d='M-15-6v6M15-6v6' stroke='#fff' stroke-width='25'/>
<path d='M-15-5v5M15-5v5' stroke='#171a2e' stroke-width='13'/></g></g></g></g></g></g></g>
<g class='traveler'><g visibility='visible'><g transform='translate(1400,-240)'><animateTransform attributeName='transform' type='translate' calcMode='discrete' dur='2s' begin='-0.01s' repeatCount='indefinite' values='1400,-240;1400,-280;1400,-320;1400,-360;1400,-400;1400,-440;1400,-480;1400,-520;1400,-560;1400,-600;1413,-600;1452,-600;1515,-600;1599,-600;1700,-600;1815,-600;1937,-600;2063,-600;2185,-600;2300,-600;2401,-600;2485,-600;2548,-600;2587,-600;2600,-600;2627,-600;2655,-600;2682,-600;2709,-600;2736,-600;2764,-600;2791,-600;2818,-600;2845,-600;2873,-600;2900,-600;2927,-600;2955,-600;2982,-600;3009,-600;3036,-600;3064,-600;3091,-600;3118,-600;3145,-600;3173,-600;3200,-600;3227,-600;3255,-600;3282,-600'/>
<g fill='#9c9eff'><animate attributeName='fill' calcMode='discrete' dur='2s' begin='-0.01s' repeatCount='indefinite' values='#9c9eff;#9a9fff;#98a0ff;#96a1ff;#93a2ff;#91a4ff;#8fa5ff;#8da6ff;#8aa7ff;#88a8ff;#86aaff;#84abff;#81acff;#7fadff;#7daeff;#7bb0ff;#79b1ff;#76b2ff;#74b3ff;#72b4ff;#70b5ff;#6db7ff;#6bb8ff;#69b9ff;#67baff;#65bbff;#62bdff;#60beff;#60bffd;#60c0fc;#60c1fa;#60c2f8;#60c3f6;#61c4f4;#61c5f3;#61c6f1;#61c7ef;#61c8ed;#62c9ec;#62caea;#62cbe8;#62cce6;#62cde4;#63cee3;#63cfe1;#63d0df;#63d1dd;#63d2dc;#64d3da;#64d4d8'/>
<g transform='scale(2.4)'><circle r='47' stroke='#171a2e' stroke-width='6'/><g transform='translate(0,-14)'><animateTransform attributeName='transform' type='translate' calcMode='discrete' dur='2s' begin='-0.01s' repeatCount='indefinite' values='0,-14;0,-14;0,-14;0,-14;0,-14;0,-14;0,-14;0,-14;2,-14;11,-9;14,0;14,0;14,0;14,0;14,0;14,0;14,0;14,0;14,0;14,0;14,0;14,0;14,0;14,0;14,0;14,0;14,0;14,0;14,0;14,0;14,0;14,0;14,0;14,0;14,0;14,0;14,0;14,0;14,0;14,0;14,0;14,0;14,0;14,0;14,0;14,0;14,0;14,0;14,0;14,0'/>
<g transform='scale(1,1)'><path d='M-15-6v6M15-6v6' stroke='#fff' stroke-width='25'/>
<path d='M-15-5v5M15-5v5' stroke='#171a2e' stroke-width='13'/></g></g></g></g></g></g></g>
<g class='traveler'><g visibility='visible'><animate attributeName='visibility' calcMode='discrete' dur='2s' begin='-0.01s' repeatCount='indefinite' values='visible;visible;visible;visible;visible;visible;visible;visible;visible;visible;visible;visible;visible;visible;visible;visible;visible;visible;visible;hidden;hidden;hidden;hidden;hidden;hidden;hidden;hidden;hidden;hidden;hidden;hidden;hidden;hidden;hidden;hidden;hidden;hidden;hidden;hidden;hidden;hidden;hidden;hidden;hidden;hidden;hidden;hidden;hidden;hidden;hidden'/>
<g transform='translate(3309,-600)'><animateTransform attributeName='transform' type='translate' calcMode='discrete' dur='2s' begin='-0.01s' repeatCount='indefinite' values='3309,-600;3336,-600;3364,-600;3391,-600;3418,-600;3445,-600;3473,-600;3500,-600;3527,-600;3555,-600;3582,-600;3609,-600;3636,-600;3664,-600;3691,-600;3718,-600;3745,-600;3773,-600;3800,-600;3800,-600;3800,-600;3800,-600;3800,-600;3800,-600;3800,-600;3800,-600;3800,-600;3800,-600;3800,-600;3800,-600;3800,-600;3800,-600;3800,-600;3800,-600;3800,-600;3800,-600;3800,-600;3800,-600;3800,-600;3800,-600;3800,-600;3800,-600;3800,-600;3800,-600;3800,-600;3800,-600;3800,-600;3800,-600;3800,-600;3800,-600'/>
<g fill='#64d5d6'><animate attributeName='fill' calcMode='discrete' dur='2s' begin='-0.01s' repeatCount='indefinite' values='#64d5d6;#64d6d4;#64d7d3;#64d8d1;#65d9cf;#65dacd;#65dbcc;#65dcca;#65ddc8;#66dec6;#66dfc4;#66e0c3;#66e1c1;#66e2bf;#67e3bd;#67e4bc;#67e5ba;#67e6b8;#67e7b6;#67e7b6;#67e7b6;#67e7b6;#67e7b6;#67e7b6;#67e7b6;#67e7b6;#67e7b6;#67e7b6;#67e7b6;#67e7b6;#67e7b6;#67e7b6;#67e7b6;#67e7b6;#67e7b6;#67e7b6;#67e7b6;#67e7b6;#67e7b6;#67e7b6;#67e7b6;#67e7b6;#67e7b6;#67e7b6;#67e7b6;#67e7b6;#67e7b6;#67e7b6;#67e7b6;#67e7b6'/>
<g transform='scale(2.4)'><circle r='47' stroke='#171a2e' stroke-width='6'/><g transform='translate(14,0)'><g transform='scale(1,1)'><path d='M-15-6v6M15-6v6' stroke='#fff' stroke-width='25'/>
<path d='M-15-5v5M15-5v5' stroke='#171a2e' stroke-width='13'/></g></g></g></g></g></g></g>
<g class='roof'><g transform='translate(0,0)'><g transform='scale(2.4)'><rect x='-78' y='-78' width='156' height='156' rx='12' fill='#ffe066' stroke='#171a2e' stroke-width='8'/>
<path d='M0 0L74-74V74z' opacity='.2'/><path d='M0 0L74 74H-74z' opacity='.36'/>
<path d='M0 0L-74-74H74z' fill='#fff' opacity='.3'/></g></g>
</g><g class='roof'><g transform='translate(3800,-600)'><g transform='scale(2.4)'><rect x='-78' y='-78' width='156' height='156' rx='12' fill='#67e7b6' stroke='#171a2e' stroke-width='8'/>
<path d='M0 0L74-74V74z' opacity='.2'/><path d='M0 0L74 74H-74z' opacity='.36'/>
<path d='M0 0L-74-74H74z' fill='#fff' opacity='.3'/></g></g>
</g></g></svg>
