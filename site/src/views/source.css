section { --code-max-height: 18rem }
.danger:empty { display: none }
