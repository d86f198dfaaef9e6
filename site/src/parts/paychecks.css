h3 { font-size: 1.05rem }
small { display: block }

@media print {
  .screen-only { display: none }
}
