.wall { fill: light-dark(#f7f0d8, #585573); }
.window { fill: light-dark(#b5d0cf, #d9b970); }
.timber { fill: light-dark(#bda58c, #3a3550); }
.leaves { fill: light-dark(#a5c88c, #35594f); }
.needles { fill: light-dark(#8db88d, #26524c); }
.stems { stroke: light-dark(#8db88d, #41705f); }
.string { stroke: #bda58c; }
