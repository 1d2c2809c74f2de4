{"version": 2, "width": 60, "height": 5, "timestamp": 1799287200}
[0.5, "o", "core-1(config)#snmp-server community hunter2 RO\r\ncore-1(config)#"]
[4.0, "o", "end\r\ncore-1#"]
[61.0, "o", "show interfaces status\r\nGi0/1  connected\r\nGi0/2  connected\r\n --More-- "]
[63.0, "o", "\r\u001b["]
[63.1, "o", "KGi0/3  connected\r\ncore-1#"]
[785.0, "o", "\r\n%LINK-3-UPDOWN: Gi0/2, changed st"]
[785.2, "o", "ate to down\r\ncore-1#"]
[900.0, "o", "\u001b[2J\u001b[Hcore-1#"]
[910.0, "r", "80x5"]
