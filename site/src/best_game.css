.best-score { overflow-wrap: anywhere; }
.plot { align-self: center; width: min(100%, max(14rem, 100dvh - 27rem)); }
