G½)ωμ#¶­†*<3ÿUHΞ†wn\ζGά- T
[}