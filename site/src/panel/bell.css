.hand, .hand > div { display: flex; align-items: center; justify-content: space-between }
.hand { flex-wrap: wrap }
.hand > div { font-size: 1.4rem }
.gone { opacity: 0.15 }
