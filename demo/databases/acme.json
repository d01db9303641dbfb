{
  "history": []
}
