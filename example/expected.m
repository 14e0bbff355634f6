function mpc = stitched
mpc.version = '2';
mpc.baseMVA = 100;
mpc.bus = [
1 3 0 0 0 0 1 1 0 400 1 1.1 0.9;
2 1 0 0 0 0 1 1 0 400 1 1.1 0.9;
3 1 0 0 0 0 1 1 0 110 1 1.1 0.9;
4 4 0 0 0 0 2 1 0 110 1 1.1 0.9;
5 4 0 0 0 0 2 1 0 110 1 1.1 0.9;
];
mpc.gen = [
1 152 20 9999 -9999 1 100 1 9999 -9999; % hydro
];
mpc.branch = [
4 5 0.01 0.1 0 0 0 0 0 0 1 -360 360; % feeder
2 3 0.00109298 0.04371901 0 0 0 0 0.95652174 0 1 -360 360; % step_down
1 2 0.001 0.01 0.32 0 0 0 0 0 1 -360 360; % tie
];
